// The star on a tulip that a collector wants.
import icons { Icon }
import ../rules/wanted { Mark }

pub view Star(mark: Mark) {
  <span class="wanted" class.if-broken={mark == :wanted_if_broken}>
    <Icon name={icons.star}/>
    <span>
      <span class="words">"wanted"</span>
      if mark == :wanted_if_broken { " if broken" }
    </span>
  </span>
}
