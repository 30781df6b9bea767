test time_text {
  0    => "0:00.0"
  53   => "0:05.3"
  599  => "0:59.9"
  600  => "1:00.0"
  1299 => "2:09.9"
}
