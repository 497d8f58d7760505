test bin_of {
  16      => 1
  512     => 32
  528     => 33
  65_536  => 4096
  65_552  => 4097
  65_568  => 4098
  69_616  => 4098
  69_632  => 4099
  131_072 => 4114
  1 << 31 => 4338
}
