// A game in which ticker tape is strung round an office, to keep the news of the 1929 crash from a
// broker until he has finished his lunch.
import widgets/tabs
import widgets/tooltips
import ./wings { Wings }
import ./company { Company }
import ./keys
import ./poster { Billing, LastPrice, Masthead, Notice }
import ./show
import ./stage { Stage }
import ./tickets { Tickets }

// Nothing on the page is left to chance, so nor is what it gives an act to start from.
claim never uses Random

view Page() {
  <main class="poster light" on.keydown={keys.press(event)}>
    <Masthead/>
    <Tickets/>
    <tabs.Panel id="days" class="house">
      <div class="ring">
        <Stage/>
        if not show.is_rigging { <LastPrice/> }
        <div role="status">
          if show.is_over and show.act.verdict is some(verdict) { <Notice verdict={verdict}/> }
        </div>
        <Billing/>
      </div>
      <Wings/>
    </tabs.Panel>
    <Company/>
    <tooltips.Tooltips delay={600ms}/>
  </main>
}
