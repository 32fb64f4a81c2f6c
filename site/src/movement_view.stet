// Shows where on the wafer the film got thicker or thinner.
import messages { translate }
import ./rules/movement { Movement, Shift }
import ./rules/wafer { Nm, Spot }
import ./words

table Say                    | text: Literal? {
  edge_thinner(amount: Text) | `Against the center, the edge got {amount} nm thinner.`
  edge_thicker(amount: Text) | `Against the center, the edge got {amount} nm thicker.`
}

Say is translated

table place_of(spot: Spot) -> (Int, Int) {
  :center => (0, 0)
  :top    => (0, -33)
  :right  => (33, 0)
  :bottom => (0, 33)
  :left   => (-33, 0)
}

// A circle with a notch at the bottom.
const outline = "M -3 49.9 A 50 50 0 1 1 3 49.9 L 0 46 Z"

// Says whether it was the center, the edge or the shape.
pub fn what_moved(movement: Movement) -> Text {
  shape = describe_shape(movement) else return describe_parts(movement)
  if movement.center.direction() == :steady and movement.edge.direction() == :steady {
    shape
  } else {
    "{describe_parts(movement)} {shape}"
  }
}

fn describe_shape(movement: Movement) -> Text? {
  shape = try movement.shape
  match shape.direction() {
    :thinner => say(:edge_thinner("{shape.amount.abs()}"))
    :thicker => say(:edge_thicker("{shape.amount}"))
    :steady => none
  }
}

fn describe_parts(movement: Movement) -> Text {
  match (movement.center.direction(), movement.edge.direction()) {
    (:thicker, :thicker) => translate("Both the center and the edge got thicker.")
    (:thinner, :thinner) => translate("Both the center and the edge got thinner.")
    (:thicker, :steady) => translate("The center got thicker, while the edge held.")
    (:thinner, :steady) => translate("The center got thinner, while the edge held.")
    (:steady, :thicker) => translate("The edge got thicker, while the center held.")
    (:steady, :thinner) => translate("The edge got thinner, while the center held.")
    (:thicker, :thinner) => translate("The center got thicker, and the edge thinner.")
    (:thinner, :thicker) => translate("The edge got thicker, and the center thinner.")
    (:steady, :steady) => translate("Neither the center nor the edge as a whole clearly moved.")
  }
}

fn signed(amount: Nm) -> Text {
  if amount > 0 { "+{amount}" } else if amount < 0 { "−{amount.abs()}" } else { "{amount}" }
}

pub view MovementView(movement: Movement, caption: Str) {
  // Ordinary scatter stays pale, however small the largest shift is.
  live full_scale = max(
    movement.spots.map(it => it.abs()).max() else 0,
    max(movement.center.noise, movement.edge.noise) * 3 + 0.01,
  )

  <figure class="movement">
    <WaferMap movement={movement} full_scale={@full_scale}/>
    <figcaption>
      <strong class="what-moved">{what_moved(movement)}</strong>
      <ShiftBar label={translate("Center")} shift={movement.center} full_scale={@full_scale}/>
      <ShiftBar label={translate("Edge")} shift={movement.edge} full_scale={@full_scale}/>
    </figcaption>
    <small>"{caption} {translate("Gray is ordinary scatter.")}"</small>
  </figure>
}

view WaferMap(movement: Movement, full_scale: Nm) {
  live label =
    Spot.all.map(spot => "{words.spot_name(spot)} {signed(movement.at(spot))}").join(", ")

  <svg class="map" viewBox="-51 -51 102 102" role="img" aria-label={@label}>
    <path class="disc" d={outline}/>
    for spot in Spot.all {
      (x, y) = place_of(spot)
      shift = movement.at(spot)
      <circle
        class={if shift > 0 { "thicker" } else { "thinner" }}
        cx={x}
        cy={y}
        r={if spot == :center { 20 } else { 22 }}
        opacity={0.8 * F64(shift.abs()) / F64(full_scale)}
      />
    }
    <path class="rim" d={outline}/>
    for spot in Spot.all {
      (x, y) = place_of(spot)
      <text x={x} y={y}>{signed(movement.at(spot))}</text>
    }
  </svg>
}

view ShiftBar(label: Str, shift: Shift, full_scale: Nm) {
  live length = 50.0 * F64(shift.amount) / F64(full_scale)
  live noise = 50.0 * F64(shift.noise) / F64(full_scale)

  <div class="shift">
    "{label} "
    <b>"{signed(shift.amount)} nm"</b>
    <svg aria-hidden="true">
      <rect class="noise" x="{50.0 - @noise}%" width="{2.0 * @noise}%" height="100%"/>
      <rect
        class={if shift.amount > 0 { "thicker" } else { "thinner" }}
        x="{50.0 + min(@length, 0.0)}%"
        width="{@length.abs()}%"
        y="25%"
        height="50%"
      />
    </svg>
  </div>
}
