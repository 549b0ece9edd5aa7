import math { pi }
import random
import /tests/helpers/places { at }

test "the axes are exact" {
  expect at(0.0, 0.0).vector() == vec3(1.0, 0.0, 0.0)
  expect at(0.0, 90.0).vector() == vec3(0.0, 1.0, 0.0)
  expect at(0.0, 180.0).vector() == vec3(-1.0, 0.0, 0.0)
  expect at(-90.0, 12.0).vector() == vec3(0.0, 0.0, -1.0)
  expect Direction.from_vector(0.0, -7.0, 0.0) == at(0.0, -90.0)
}

test "a place is the same however its longitude is written" {
  expect at(90.0, 10.0) == at(90.0, -133.0)
  expect at(20.0, 180.0) == at(20.0, -180.0)
  expect at(20.0, -45.0) == at(20.0, 315.0)
  expect at(20.0, 30.0) == at(20.0, 360e9 + 30.0)
}

test "bad coordinates are refused" {
  expect Direction.from_degrees(each(90.000001, -91.0), 0.0) fails :latitude_out_of_range
  expect Direction.from_degrees(F64.nan(), 0.0) fails :not_finite
  expect Direction.from_degrees(0.0, F64.infinity()) fails :not_finite
  expect Direction.from_vector(1.0, F64.nan(), 0.0) fails :not_finite
  expect Direction.from_vector(0.0, -0.0, 0.0) fails :zero_vector
}

test "a refusal says what's wrong" {
  expect at(91.0, 0.0) fails why and "{why}" == "a latitude has to be from -90 to 90 degrees"
  expect at(91.0, F64.infinity()) fails why and "{why}" == "a coordinate isn't a finite number"
  expect Direction.from_vector(0.0, 0.0, 0.0) fails why
    and "{why}" == "the zero vector has no direction"
}

test "a vector's length doesn't matter" {
  length = each(5e-324, 1e-200, 3.0, F64.max_value())
  expect Direction.from_vector(length, -length, length) == Direction.from_vector(1.0, -1.0, 1.0)
}

test "any numbers are refused or give a unit vector" (x: F64, y: F64, z: F64, is_vector: Bool) {
  place = (if is_vector { Direction.from_vector(x, y, z) } else { at(x, y) }) catch _ { return }
  expect place.vector().length().is_near(1.0, 1e-15)
  expect place.latitude().abs() <= 90.0 and place.longitude().abs() <= 180.0
}

test "degrees and vectors agree with trigonometry, and read back" (seed: u32) {
  var rng = random.new(seed)
  for _ in 0..50 {
    latitude = rng.float() * 180.0 - 90.0
    longitude = rng.float() * 360.0 - 180.0
    (north, east) = (latitude.to_radians(), longitude.to_radians())
    vector = vec3(north.cos() * east.cos(), north.cos() * east.sin(), north.sin())
    for place in [at(latitude, longitude), toward(vector)] {
      expect (place.vector() - vector).length() < 1e-15
      expect place.latitude().is_near(latitude, 1e-13)
      expect place.longitude().is_near(longitude, 1e-13)
    }
  }
}

test "distances are accurate from next door to the far side" {
  expect at(0.0, 179.0).distance_to(at(0.0, -179.0)).is_near(pi / 90.0, 1e-15)
  expect at(0.0, 0.0).distance_to(at(1e-9, 0.0)).is_near(1e-9.to_radians(), 1e-17)
  expect at(30.0, 10.0).distance_to(at(-30.0, -170.0)) == pi
}

expect "{at(51.47, -0.4543)}" == "(51.47, -0.4543)"
expect "{at(-1e-12, 200.0)}" == "(0, -160)"
