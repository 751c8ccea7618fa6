// A tulip's title, which the player can change for its whole variety.
import icons { Icon }
import unicode
import ../play
import ../rules/bulb { Bulb }
import ../rules/refusal { Refusal }
import ../rules/varieties { Name }
import ../words

pub view Title(bulb: Bulb) {
  var draft = ""
  var is_editing = false
  live name = Name.of(unicode.trim(@draft))
  live is_taken = not varieties.can_rename(play.current.varieties, bulb.variety, @draft)

  fn begin() {
    @draft = play.current.varieties[bulb.variety].name
    @is_editing = true
  }

  fn finish() {
    if @is_taken { return Window.focus("variety-name") }
    play.rename(bulb.variety, @name else return)
    @is_editing = false
  }

  if @is_editing {
    <form
      on.submit={finish()}
      on.keydown.escape={
        event.stop_propagation()
        @is_editing = false
      }
    >
      <input
        id="variety-name"
        aria-label="Name of this variety"
        aria-invalid={@is_taken}
        aria-describedby={if @is_taken { "name-taken" } else { none }}
        maxlength={varieties.longest_name}
        autofocus
        value={edit @draft}
      />
      <button disabled={@name is none}>"Name it"</button>
    </form>
    if @is_taken {
      <p id="name-taken" role="alert">{Refusal.name_taken.message}</p>
    }
  } else {
    <div class="titled">
      <h2>{words.bulb_title(play.current, bulb)}</h2>
      <button class="ghost icon small" aria-label="Rename" on.click={begin()}>
        <Icon name={icons.pencil}/>
      </button>
    </div>
  }
}
