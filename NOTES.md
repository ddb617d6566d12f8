# Notes

## Open questions
- **Which rows of a live table belong to the job?** The spec doesn't say. A run covers the keys from
  the checkpoint to the highest key that the table had when that run began. The application has to
  fill in the column itself for rows that it adds, or gives another key, once the backfill has begun.
- **Should a key that keeps timing out end the run?** It does, once its attempts are used up. The
  checkpoint can't pass it, so a restart would repeat all the work that was done beyond it.

## Rules that must always hold
1. The checkpoint never passes a range that isn't finished, however many later ranges are.
2. The pieces of a split cover exactly the keys of the range that was split.
3. No new work starts while any replica lags too far behind, and a replica that won't report its lag
   counts as lagging.
4. A range is only finished once the database has confirmed its update.
5. When told to stop, the run starts nothing new, lets what's running end, and saves its place.
6. However a run ends, restarting it skips no row, and it only reports success once every row is done.
