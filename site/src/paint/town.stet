// Haarlem, as it looks over the garden wall.

table Gable | path: Str {
  stepped   | "M0 0V-8H5V-15H10V-22H15V-30H25V-22H30V-15H35V-8H40V0Z"
  bell      | "M0 0Q10-4 11-18Q20-32 29-18Q30-4 40 0Z"
  spout     | "M0 0L16-24V-30H24V-24L40 0Z"
}

// Where each house stands, and how tall it is below its gable.
const houses: List<(Int, Int)> = [
  (-4, 8), (36, 14), (76, 6), (150, 10), (190, 4), (262, 12), (302, 22), (342, 30), (382, 20),
  (556, 24), (596, 34), (636, 22), (770, 10), (810, 16), (884, 8), (924, 14), (964, 6),
]

pub view Skyline() {
  <svg
    class="skyline"
    viewBox="0 0 1000 130"
    preserveAspectRatio="xMidYMax slice"
    aria-hidden="true"
  >
    <path
      class="cloud"
      d="M300 50q4-16 22-13q10-18 30-8q20-6 24 11q16 0 16 10ZM560 34q4-12 18-10q12-14 26-2q16-2 18 12Z"
    />
    <path
      class="far"
      d="M420 130V84L432 62H478V46H481V32H484V22Q480 17 487 12V2H489V12Q496 17 492 22V32H495V46H498V62H544L558 84V130Z"
    />
    for x in [440, 462, 484, 506, 528] { <path class="windows" d="M{x} 118V96q4-10 8 0V118Z"/> }
    <g transform="translate(722 130)">
      <path class="far" d="M-20 0L-10-62Q0-76 10-62L20 0Z"/>
      <g transform="translate(0 -64)">
        <path class="sails" d="M-1-44H8V-10H1V44H-8V10H-1ZM44-1V8H10V1H-44V-8H-10V-1Z"/>
      </g>
    </g>
    for x in [132, 246, 690, 866] {
      <path class="tree" d="M{x - 24} 130q-8-22 6-28q2-20 20-18q18 0 18 18q14 8 4 28Z"/>
    }
    for number, (x, height) in houses key number {
      <g class="house" class.pale={number % 2 == 0} transform="translate({x} {124 - height})">
        <path d="{Gable.all[number % 3].path}M0 0H40V{height + 6}H0Z"/>
        <path class="windows" d="M17-14h6v8h-6ZM7 3h6v9h-6ZM17 3h6v9h-6ZM27 3h6v9h-6Z"/>
      </g>
    }
  </svg>
}
