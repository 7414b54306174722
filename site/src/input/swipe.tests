// dial.tests has real swipes and taps. A test's page never glides, though.
test "a tap sets the slider as it lifts, unless it stopped a gliding page" {
  (is_cancelable, setting) = each<(Bool, Int?)>((true, 120), (false, none))
  var swipe = Swipe.no_finger
  swipe.press(true, Vector {})
  swipe.touch(is_cancelable)
  expect not swipe.slide(120)
  expect swipe.lift() == setting and swipe == :no_finger
}
