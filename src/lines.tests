test is_blank_or_comment {
  ""                         => true
  " \t"                      => true
  "# Issue 2"                => true
  "2025-05-08 # Victory Day" => false
}
