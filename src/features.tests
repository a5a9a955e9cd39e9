fn round_trip(text: Str) -> Text? { json.try_decode<Amount>(text).map(read => json.encode(read)) }

test round_trip {
  "10"                   => "10"
  "0"                    => "0"
  "-0.0"                 => "0"
  "1.50"                 => "1.5"
  "15e-1"                => "1.5"
  "-999999999999.999999" => "-999999999999.999999"
  "1000000000000"        => none
  "0.0000001"            => none
  `"10"`                 => none
}

test is_id {
  "fire_bow-2" => true
  ""           => false
  "Bow"        => false
  "a/b"        => false
}
