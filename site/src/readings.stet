// The figures that are read off the dish.
import ./bench

pub view Census() {
  live pieces = bench.lab.dish.web.piece_count()
  live veins = bench.lab.dish.web.veins.count(vein => vein.is_living())
  live found = bench.lab.dish.found_flake_count()
  live flakes = bench.lab.dish.flakes.size

  <section class="census" aria-label="Counts">
    <p id="pieces" role="status">
      <strong>"{@pieces}"</strong>
      if @pieces == 1 { " piece" } else { " pieces" }
    </p>
    <ul>
      <li id="veins">{@veins.with_noun("vein", "veins")}</li>
      <li id="flakes">"{@found} of {@flakes.with_noun("flake", "flakes")} found"</li>
    </ul>
  </section>
}
