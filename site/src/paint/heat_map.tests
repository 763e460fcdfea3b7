expect color_of(199) == rgb(57, 83, 130)
expect color_of(200) == rgb(112, 24, 30)
expect color_of(350) == rgb(255, 218, 120)

test "the least chill that a drop can leave changes the color" {
  for temperature in coolest + 6..=hottest {
    expect color_of(temperature).red > color_of(temperature - 6).red
  }
}
