// A lifted bulb, drawn larger the more it weighs.
import ../rules/bulb { Bulb }

const tunic = "M0 0C-22 0-33-13-32-29C-31-48-10-56-4-76L0-71L4-78C9-56 31-48 32-29C33-13 22 0 0 0Z"

pub view Drawing(bulb: Bulb) {
  <svg class="bulb" class.sick={bulb.is_sick()} viewBox="-55 -95 110 110" aria-hidden="true">
    <g transform="scale({(0.25 + F64(bulb.weight).sqrt() / 22.0).to_fixed(2)})">
      <path class="roots" d="M-8-1q-3 6-9 8M-3 0q0 6-4 11M2 0q2 6 0 12M7-1q2 6 8 9M11-2q5 3 10 3"/>
      if bulb.can_divide() {
        <path class="tunic offset" transform="translate(20 -1) rotate(26) scale(0.56)" d={tunic}/>
      }
      <path class="tunic" d={tunic}/>
      <path class="flesh" d="M-7-3C-19-16-16-36-5-54C-8-36-4-18-7-3Z"/>
      if bulb.is_sick() {
        <path
          class="blemish"
          d="M9-5C20-18 19-34 7-52C11-34 13-20 9-5ZM-17-7C-28-20-25-36-16-46C-21-32-21-20-17-7ZM1-8C6-22 5-40 0-60C0-40-2-22 1-8Z"
        />
      }
      <path class="grain" d="M-12-2C-30-22-18-46-3-66M12-2C30-22 18-46 3-66M4-1C12-24 7-46 1-68"/>
      <path fill="url(#petal-light)" d={tunic}/>
    </g>
  </svg>
}
