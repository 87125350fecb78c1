test "a rule divides one entry from the next, and not its own lines" {
  roles: List<Role> = [:time, :time, :listed, :listed, :time, :listed]
  area = Rect { left: 0, top: 0, right: 9000, bottom: 15_000 }
  drawn = draw(roles.map(role => Line { role, text: "x" }), area, 2000, 5000)
  expect drawn.filter(mark => mark is :line(_, _)) == [across(:ruling, 0, 9000, 10_250)]
}
