test parse {
  "1"                      => 1s
  "80"                     => 80s
  "1:20"                   => 80s
  "0:01:20"                => 80s
  "60:00"                  => 1h
  "1:05:00"                => 65m
  "168:00:00"              => 168h
  "604801"                 => none
  "1:60:00"                => none
  "1:020"                  => none
  "1:"                     => none
  "+80"                    => none
  " 80"                    => none
  "9223372036854775807:00" => none
}

type Seconds = Int where 0 <= it <= 700_000

test "a length reads the same in each of its forms" (seconds: Seconds) {
  tail = (seconds % 60).zero_pad(2)
  text = each(
    "{seconds}",
    "{seconds / 60}:{tail}",
    "{seconds / 3600}:{(seconds / 60 % 60).zero_pad(2)}:{tail}",
  )
  expect parse(text)?.seconds() == if 1 <= seconds <= 604_800 { some(seconds) } else { none }
}
