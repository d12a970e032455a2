// A ticket for each day, which shows its record once it's been won.
import widgets/tabs
import ./days { Day }
import ./rigging
import ./show

pub view Tickets() {
  <tabs.Tabs
    id="days"
    class="tickets"
    aria-label="Days of October 1929"
    items={Day.all}
    selected={rigging.day}
    on.select={show.open(value)}
  >
    view label(day) {
      <b>"Oct. {day.date}"</b>
      <small>{day.title}</small>
      if rigging.record_for(day) is some(yards) { <small class="record">"★ {yards} yd"</small> }
    }
  </tabs.Tabs>
}
