test parish_of {
  "bounds/6"       => 6
  "bounds/999999"  => 999_999
  "bounds"         => none
  "bounds-muted"   => none
  "bounds/06"      => none
  "bounds/0"       => none
  "bounds/1000000" => none
}
