import io
import ./helpers { vehicles, walkers }

test "each outcome has its own line" {
  cause = io.error("signs", :full)
  withdrawals: List<Withdrawal> = [
    Withdrawal { slot: walkers(1), outcome: :closed },
    Withdrawal { slot: walkers(2), outcome: :removed },
    Withdrawal { slot: walkers(3), outcome: :stuck(cause) },
  ]
  writes: List<Write> = [
    Write { slot: vehicles(1), outcome: :written },
    Write { slot: vehicles(2), outcome: :unchanged },
    Write { slot: vehicles(3), outcome: :failed(cause, none) },
    Write { slot: vehicles(4), outcome: :failed(cause, :closed) },
    Write { slot: vehicles(5), outcome: :failed(cause, :outdated) },
    Write { slot: vehicles(6), outcome: :failed(cause, :current) },
    Write { slot: vehicles(7), outcome: :failed(cause, :unsafe) },
    Write { slot: vehicles(8), outcome: :failed(cause, :empty) },
  ]
  why = "signs: the disk is full"
  undated: List<Undated> = [Undated { slot: walkers(1), cause }]
  expect lines(Progress { withdrawals, undated, unsaved: cause, writes }) == """
    withdrew  2027-03-01-walkers.txt
    removed   2027-03-02-walkers.txt, as its closure notice couldn't be used
    UNSAFE    2027-03-03-walkers.txt couldn't be withdrawn: {why}
    undated   2027-03-01-walkers.txt may look older than the table that it replaced: {why}
    unsaved   the time of issue, so an older forecast could replace this one: {why}
    published 2027-03-01-vehicles.txt
    unchanged 2027-03-02-vehicles.txt
    closed    2027-03-03-vehicles.txt has no file: {why}
    closed    2027-03-04-vehicles.txt shows its closure notice: {why}
    kept      2027-03-05-vehicles.txt shows an older table that is still safe: {why}
    kept      2027-03-06-vehicles.txt shows the right times, but a write failed: {why}
    UNSAFE    2027-03-07-vehicles.txt can't be confirmed as safe: {why}
    closed    2027-03-08-vehicles.txt shows an older table that offers no times: {why}

    """
}

test acknowledgement {
  0 => "acknowledged: no unsafe times are published\n"
  1 => "acknowledged: no unsafe times are published, but 1 write failed\n"
}

test utc {
  0                       => "1970-01-01T00:00Z"
  10                      => "1970-01-01T00:00:10Z"
  -1                      => "1969-12-31T23:59:59Z"
  -60                     => "1969-12-31T23:59Z"
  -719_528 * 86_400       => "0000-01-01T00:00Z"
  2_932_897 * 86_400 - 60 => "9999-12-31T23:59Z"
}
