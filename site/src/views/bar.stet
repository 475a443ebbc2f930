import ../rules/districts { Tint }
import ../rules/years { Span }

// How far across a span a year begins, as a percentage.
pub fn offset(year: Int, within: Span) -> F64 {
  F64(year - within.first) * 100.0 / F64(within.size())
}

// Some years, drawn to scale in a parent that stands for `within`.
pub view Bar(years: Span, within: Span, tint: Tint? = none, children: view(), ...div) {
  <div
    class="bar"
    data-tint={tint}
    style.left="{offset(years.first, within)}%"
    style.right="{100.0 - offset(years.last + 1, within)}%"
    ...
  >
    children()
  </div>
}
