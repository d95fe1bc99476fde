// The field in which a broker says when a round closes.
import locale
import time

pub view DeadlineField(label: Str, hint: Str = "Each insurer sees it in their own.", ...input) {
  <div>
    <label>
      {label}
      <input type="datetime-local" required .../>
      <small>"In your time zone. {hint}"</small>
    </label>
  </div>
}

// The deadline that's suggested for a new round.
pub fn five_pm_next_week() -> Moment? {
  day = try locale.local_date(Clock.now() + 24h * 7)
  locale.moment_at(day, try time.TimeOfDay.read("17:00"))
}
