// A tulip's title, which the player can change for its whole variety.
import icons { Icon }
import unicode
import ../play
import ../rules/bulb { Bulb }
import ../rules/varieties { Name }
import ../words

pub view Title(bulb: Bulb) {
  var draft = ""
  var is_editing = false
  live name = Name.of(unicode.trim(@draft))

  fn begin() {
    @draft = play.current.varieties[bulb.variety].name
    @is_editing = true
  }

  fn finish() {
    play.rename(bulb.variety, @name else return)
    @is_editing = false
  }

  if @is_editing {
    <form
      on.submit={finish()}
      on.keydown.escape={
        event.stop_propagation()
        @is_editing = false
      }
    >
      <input
        aria-label="Name of this variety"
        maxlength={varieties.longest_name}
        autofocus
        value={edit @draft}
      />
      <button disabled={@name is none}>"Name it"</button>
    </form>
  } else {
    <div class="titled">
      <h2>{words.bulb_title(play.current, bulb)}</h2>
      <button class="ghost icon small" aria-label="Rename" on.click={begin()}>
        <Icon name={icons.pencil}/>
      </button>
    </div>
  }
}
