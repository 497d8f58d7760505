test bin_of {
  16      => 1
  496     => 31
  512     => 32
  528     => 32
  544     => 33
  1024    => 48
  1 << 31 => 384
}
