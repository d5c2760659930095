// The leg's cost, with enough detail to check it by hand.
import ./cost { bill_for, cm_per_cog, pin_price }
import ./workshop

pub view Receipt() {
  live bill = bill_for(workshop.leg)
  live pin_count = workshop.leg.pins.size

  <section class="panel" id="receipt">
    <h2>"Cost" <span id="cost">"{@bill.total} cogs"</span></h2>
    <dl>
      <dt>
        {@bill.rod_prices.size.with_noun("rod")}
        <small>{@bill.rod_prices.map(price => "{price}").join(" + ")}</small>
      </dt>
      <dd>{@bill.for_rods}</dd>
      <dt>"{@pin_count} pins" <small>"{@pin_count} × {pin_price}"</small></dt>
      <dd>{@bill.for_pins}</dd>
    </dl>
    <p class="muted">"A rod costs a cog for each {cm_per_cog} cm, rounded up."</p>
  </section>
}
