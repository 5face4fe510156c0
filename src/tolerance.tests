import ./fixtures { exact }

fn rounded(low: Str, high: Str) -> Text {
  span = round_outward(exact(low), exact(high))
  "{span.low.decimal()} {span.high.decimal()}"
}

test rounded {
  "0.00019", "0.00021"            => "0.0001 0.0003"
  "-0.00011", "-0.00009"          => "-0.0002 0.0000"
  "0.07", "0.07"                  => "0.0700 0.0700"
  "0.3", "1.00000000000000000001" => "0.3000 1.0001"
  "-12", "100000000000000000000"  => "-12.0000 100000000000000000000.0000"
}

fn is_inside_one_to_two(low: Str, high: Str) -> Bool {
  round_outward(exact("1"), exact("2")).contains(round_outward(exact(low), exact(high)))
}

test is_inside_one_to_two {
  "1", "2"       => true
  "1.5", "1.5"   => true
  "0.99999", "2" => false
  "1", "2.00001" => false
  "0", "3"       => false
  "3", "4"       => false
}

test "only a whole count of basis points is exact" {
  expect BasisPoints.exactly(exact("-0.00250"))?.decimal() == "-0.0025"
  expect BasisPoints.exactly(exact("0.00255")) is none
}

test "a bound is printed as the number that was judged" (points: i32) {
  expect BasisPoints { count: Integer.from_int(points) }.decimal()
    == (F64(points) / 10_000.0).to_fixed(4)
}
