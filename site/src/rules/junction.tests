import ./grid { place }
import ./helpers { branch, joining }

test "two lines merge into one where journeys join, and an ended journey's line has no users" {
  var sorter = Sorter()
  for belt in branch(0) + joining(0) { sorter.lay(belt) }
  expect sorter.open(1, branch(0)) and sorter.open(2, joining(0))

  [first, second] = lines_at(sorter, place(1, 0)) else panic("not two lines")
  expect first.next == second.next and first.gate() == place(3, 0) and first.journeys == 1
  expect lines_at(sorter, place(2, 0)).map(line => line.journeys) == [2]

  sorter.end(1)
  expect lines_at(sorter, place(1, 0)).map(line => line.journeys) == [0, 1]
  expect is_at(sorter, place(0, 0))
    and is_at(sorter, place(3, 0))
    and not is_at(sorter, place(5, 5))
}
