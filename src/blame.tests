// What a gap's message says, on floors whose gaps aren't of one width.
import ./helpers { complaints, number_after }

const fish_scale =
  "joint 3; repeat 100,0 50,50; shape scale -48.360,-1.346 -47.561,-9.460 -44.801,-18.557 "
    + "-40.320,-26.941 -34.290,-34.290 -26.941,-40.320 -18.557,-44.801 -9.460,-47.561 0,-48.493 "
    + "9.460,-47.561 18.557,-44.801 26.941,-40.320 34.290,-34.290 40.320,-26.941 44.801,-18.557 "
    + "47.561,-9.460 48.360,-1.346 39.951,-0.518 30.289,2.413 21.384,7.173 13.579,13.579 "
    + "7.173,21.384 2.413,30.289 0,38.245 -2.413,30.289 -7.173,21.384 -13.579,13.579 "
    + "-21.384,7.173 -30.289,2.413 -39.951,-0.518; tile scale at 0,0 color teal"

// A circle about 1.2 mm across fits near 0,44.
test "a gap that tapers to a hairline isn't called one" {
  expect complaints(fish_scale) is [only]
    and only.starts_with("4: gap near ")
    and 0.6 <= number_after(only, "about ") <= 1.25
    and number_after(only, "near ").abs() < 1.0
    and (number_after(only, ",") - 44.0).abs() < 3.0
}
