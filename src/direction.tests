import /test/helpers/sketch { ring }

test "a ring's direction is exact, however small its area is" {
  expect direction(ring("1,1 2,2 3,3.0000000000000004")) == 1
  expect direction(ring("1e-200,1e-200 3e-200,4e-200 2e-200,2e-200")) == -1
  expect direction(ring("-1e200,0 1e200,0 0,1e200")) == 1
  for text in ["", "1,1", "0.1,0.1 0.7,0.7 0.3,0.3", "0,0 2,2 2,0 0,2"] {
    expect direction(ring(text)) == 0
  }
}
