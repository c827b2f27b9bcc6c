fn working(post: Post, minutes: u8, is_away: Bool = false, rest: Rest = :enough) -> Candidate {
  time_off: List<spans.Span> = if minutes == 0 { [] } else { [spans.Span { from: 0, to: minutes }] }
  Candidate {
    id: post.name,
    name: post.name,
    post,
    availability: Availability { is_away, time_off },
    rest,
  }
}

fn bench_of(delegate: Candidate?, alternate: Candidate?) -> Bench {
  Bench { department_id: "1", department: "Kitchen", delegate, alternate }
}

test "the alternate is seated if the delegate is away, or there is none" {
  bench = bench_of(each(none, some(working(:delegate, 0, is_away: true))), working(:alternate, 90))
  expect bench.choose(each(:delegates_first, :fewest_hours))?.post == :alternate
}

test "a cheaper alternate is only seated if the committee prefers that, and never on a tie" {
  bench = bench_of(working(:delegate, 90), working(:alternate, 30))
  expect minutes_used([bench, bench], :delegates_first) == 180
  expect minutes_used([bench, bench], :fewest_hours) == 60
  expect bench_of(working(:delegate, 30), working(:alternate, 30)).choose(:fewest_hours)?.post
    == :delegate
}

test "someone who's short of rest is passed over, however little they cost" {
  preference = each(Preference.all)
  expect minutes_used(
    [bench_of(working(:delegate, 0, rest: :short), working(:alternate, 90))],
    preference,
  ) == 90
  expect minutes_used(
    [bench_of(working(:delegate, 90), working(:alternate, 0, rest: :short))],
    preference,
  ) == 90
  expect minutes_used([bench_of(working(:delegate, 0, rest: :short), none)], preference) is none
}

test "there's no quorum if one department has nobody, or if there are no departments" {
  benches = [
    bench_of(working(:delegate, 0), none),
    bench_of(none, working(:alternate, 0, is_away: true)),
  ]
  expect minutes_used(benches, :fewest_hours) is none
  expect minutes_used([], :fewest_hours) is none
}

test "a date lacks only consent if that would seat every department" {
  (tired, absent) = (working(:delegate, 0, rest: :short), working(:alternate, 0, is_away: true))
  (waiting, covered) = (bench_of(tired, absent), bench_of(tired, working(:alternate, 90)))
  expect waiting.could_consent() == [tired] and covered.could_consent().is_empty()
  expect lacks_only_consent([covered, waiting])
  expect not lacks_only_consent([waiting, bench_of(none, absent)])
  expect not lacks_only_consent([covered]) and not lacks_only_consent([])
}
