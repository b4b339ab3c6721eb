// How a figure differs from the unchanged tower's. Less is better.
pub view PercentBadge(percent: Int) {
  sign = if percent < 0 { "−" } else if percent > 0 { "+" } else { "" }

  <span class="badge" class.success={percent < 0} class.danger={percent > 0}>
    "{sign}{percent.abs().with_commas()}%"
  </span>
}
