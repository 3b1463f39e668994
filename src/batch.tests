test ending_of {
  :triggered, :killed(9)   => :interrupted
  :triggered, :exited(0)   => :kill_too_late
  :triggered, :exited(137) => :kill_too_late
  :triggered, :killed(11)  => :kill_too_late
  :ended, :killed(9)       => :crashed(9)
  :ended, :exited(3)       => :exited(3)
  :out_of_time, :killed(9) => :timed_out
}
