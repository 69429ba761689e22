type Step = retire | confirm_latest | fail_latest | confirm_earlier | fail_earlier

// In the model, a new number joins the front of the line, and one that fails goes to the back.
test "the earlier numbers take turns as they would in a line" (steps: List<Step>) {
  var cancellations = Cancellations(), line = List<Int>(), newest = 0
  for step in List.filled(3, Step.retire) + steps {
    latest = if line.has(newest) { some(newest) } else { none }
    earlier = line.first_where(number => number != newest)
    expect cancellations.latest()?.number == latest
    expect cancellations.next_earlier()?.number == earlier
    expect cancellations.waiting.map(retired => retired.number) == line.sorted()
    expect cancellations.for_shutdown().map(retired => retired.number) == line.reversed()

    if step is :retire {
      newest += 1
      line.insert(0, newest)
      cancellations.add(newest, :recovered)
      continue
    }

    tried = (if step is :confirm_latest | :fail_latest { latest } else { earlier }) else continue
    line.retain(number => number != tried)
    if step is :fail_latest | :fail_earlier {
      line.push(tried)
      cancellations.postpone(tried)
    } else {
      cancellations.remove(tried)
    }
  }
}
