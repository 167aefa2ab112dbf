import ../testing/fixtures { machine }

test "a step takes nobody if it has no hands-on time, or its cut has come" {
  (slow, instant) = (machine("slow", "", 1, 60), machine("instant", "", 1, 0))
  expect [119, 120, 121].map(start => takes_person(slow, start, 120)) == [true, false, false]
  expect [119, 120, 121].map(start => takes_person(instant, start, 120)) == [true, true, false]
  expect not takes_person(machine("remote", "", 1, 60, hands_on: 0), 0, 120)
}

type Small = Int where 0 <= it <= 9
data Job { start: Small, hands_on: Small }
type Jobs = List<Job> where it.size <= 20

test "a crew is too small just when more machines than that want a person in some second" (
  jobs: Jobs,
  crew: Crew,
) {
  network = Network.of(
    List.filled_by(jobs.size, at => machine("{at}", "", 1, 1, hands_on: jobs[at].hands_on))
  )
  people = assign(network, jobs.map(job => Int(job.start)), List.filled(jobs.size, Time(99)), crew)
  is_too_small = positions(20)
    .any(second => jobs.count(job => job.start <= second < job.start + job.hands_on) > crew)
  expect (people is none) == is_too_small
}
