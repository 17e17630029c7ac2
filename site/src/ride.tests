test "a ride ends when its ray dives, and the next begins with one that's in the bay" {
  var ride = Ride()
  ride.notice([0, 3, 5, 70])
  ride.toggle()
  ride.notice([3, 5, 70])
  expect ride.ridden() == 3
  ride.notice([5, 70])
  expect ride.ridden() is none
  ride.toggle()
  for tag in [5, 70, 5] {
    expect ride.ridden() == tag
    ride.next()
  }
}
