// Decides from the replicas' latest answers whether new work may start.

pub data Report { lag: Duration, received_at: MonotonicTime }

pub type Throttle {
  pub readonly max_lag: Duration,
  // A report is only trusted for this long, in case the next question is never answered.
  pub readonly report_lifetime: Duration,
  // One for each replica. It's none before the first answer, and after a question that failed.
  pub readonly reports: List<Report?>,
}

pub fn Throttle.new(replica_count: Size, max_lag: Duration, report_lifetime: Duration) -> Throttle {
  claim result.max_lag == max_lag and result.report_lifetime == report_lifetime
  claim result.reports.size == replica_count and result.reports.all(report => report is none)

  Throttle { max_lag, report_lifetime, reports: List.filled(replica_count, none) }
}

// `lag` is none if the replica didn't say.
pub fn Throttle.record(edit self, replica: Size, lag: Duration?, now: MonotonicTime) {
  require replica < @reports.size
  claim @max_lag == old @max_lag and @report_lifetime == old @report_lifetime
  claim @reports.size == old @reports.size
  claim match lag {
    some(behind) => @reports[replica] == Report { lag: behind, received_at: now }
    none => @reports[replica] is none
  }

  // One replica's answer never speaks for another.
  claim every other in 0..@reports.size {
    if other != replica { @reports[other] == (old @reports)[other] }
  }

  @reports[replica] = lag.map(behind => Report { lag: behind, received_at: now })
}

pub fn Throttle.is_lagging(self, replica: Size, now: MonotonicTime) -> Bool {
  require replica < @reports.size

  report = @reports[replica] else return true
  report.lag > @max_lag or now - report.received_at > @report_lifetime
}

pub fn Throttle.allows_work(self, now: MonotonicTime) -> Bool {
  // Every replica has to have said, recently, that it's within the limit.
  claim result == every answer in @reports {
    answer is some(report)
      and report.lag <= @max_lag
      and now - report.received_at <= @report_lifetime
  }

  for replica in 0..@reports.size {
    if @is_lagging(replica, now) { return false }
  }

  true
}
