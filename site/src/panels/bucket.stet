// The owners that the viewer has taken off the rock.
import icons { Icon }
import ../life/names { name_of }
import ../session

pub view Bucket() {
  live waiting = session.shore.owners
    .filter(limpet => limpet.activity == :lifted and limpet.number != session.hand?.owner)
    .map(limpet => limpet.number)

  if not @waiting.is_empty() {
    <section class="bucket panel" aria-label="Bucket">
      <h2>"In the bucket"</h2>
      for number in @waiting {
        <button
          class="small"
          aria-label="Put {name_of(number)} back"
          on.click={session.put_back(number)}
        >
          <Icon name={icons.undo_2}/>
          {name_of(number)}
        </button>
      }
    </section>
  }
}
