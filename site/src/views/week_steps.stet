// A calendar's bar is narrower than a finger, so these buttons put a near miss right.

// They go through the weeks from `first` up to, but not including, `end`.
pub view WeekSteps(week: Int, first: Int, end: Int, on.step: Int) {
  <Step label="Earlier week" can_go={week > first} on.go={on.step(week - 1)}/>
  <Step label="Later week" can_go={week + 1 < end} on.go={on.step(week + 1)}/>
}

// It keeps the focus at either end of the calendar, which a disabled button wouldn't.
view Step(label: Str, can_go: Bool, on.go) {
  <button class="small ghost" aria-disabled={not can_go} on.click={if can_go { on.go() }}>
    {label}
  </button>
}
