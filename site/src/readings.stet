// The figures that are read off the dish.
import ./bench
import ./lens

pub view Census() {
  live pieces = bench.lab.dish.web.piece_count()
  live veins = bench.lab.dish.web.veins.count(vein => vein.is_living())
  live found = bench.lab.dish.found_flake_count()
  live flakes = bench.lab.dish.flakes.size
  live fenced_off = bench.lab.dish.fenced_off_flakes().size

  <section class="census" aria-label="Counts">
    <p id="pieces" role="status">
      <strong>"{@pieces}"</strong>
      if @pieces == 1 { " piece" } else { " pieces" }
    </p>
    <ul>
      <li id="veins">{@veins.with_noun("vein", "veins")}</li>
      <li id="flakes">"{@found} of {@flakes.with_noun("flake", "flakes")} found"</li>
      if @fenced_off > 0 { <li id="walled-off">"{@fenced_off} walled off"</li> }
    </ul>
  </section>
}

pub view Lens() {
  live tally = bench.lab.dish.web.tally(bench.lab.watched)
  live spokes = lens.spokes(bench.lab.dish, bench.lab.figure, bench.lab.watched)

  <section>
    <h2>"Under the lens"</h2>
    <div class="lens">
      <svg viewBox="-50 -50 100 100" role="img" aria-label="The junction in the blue ring">
        for spoke in @spokes {
          <path
            class="vein {spoke.current.name}"
            d="M0 0H52"
            transform="rotate({spoke.degrees})"
            stroke-width={1.5 + 1.7 * spoke.width}
          />
        }
        for spoke in @spokes {
          <g class="arrow" transform="rotate({spoke.degrees})">
            if spoke.current == :inward { <path class="inward" d="M21 0l11 -7v4.5h11v5h-11v4.5z"/> }
            if spoke.current == :outward {
              <path class="outward" d="M44 0l-11 -7v4.5h-11v5h11v4.5z"/>
            }
          </g>
        }
      </svg>
      <dl>
        <dt class="inward">"Flowing in"</dt>
        <dd id="entering">{nanoliters(@tally.entering)}</dd>
        <dt class="outward">"Flowing out"</dt>
        <dd id="leaving">{nanoliters(@tally.leaving)}</dd>
      </dl>
    </div>
    <p>"A junction keeps nothing. All that flows in flows out again, whatever you do."</p>
  </section>
}

fn nanoliters(picoliters: Int) -> Text { "{(F64(picoliters) / 1000.0).to_fixed(1)} nL/s" }

expect nanoliters(1_234_560) == "1234.6 nL/s"
