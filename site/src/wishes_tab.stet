// A member's own wish list.
import calls
import editing { Draft }
import icons { Icon }
import widgets/dialog
import ../../src/wishes { Wish, WishDetails }
import ./conversations
import ./layout { Field, Loading }
import ./wish_text { WishText }

pub view WishesTab(exchange_id: Text, is_drawn: Bool) {
  <div class="two-columns">
    <div class="stack">
      <OwnList exchange_id={exchange_id}/>
      if is_drawn { <conversations.WithGiver exchange_id={exchange_id}/> }
    </div>
    <NewWishForm exchange_id={exchange_id}/>
  </div>
}

view OwnList(exchange_id: Text) {
  live mine = Server.wishes.mine(exchange_id)

  <section class="card stack">
    <hgroup>
      <h2>"Your wish list"</h2>
      <p>"Only the person who draws you sees it. You can change it at any time."</p>
    </hgroup>
    match @mine {
      none => <Loading failure={@mine.failure}/>
      some([]) => <p class="empty">"Nothing yet. Two or three ideas are a big help."</p>
      some(list) => <ul class="list">
        for wish in list { <WishRow exchange_id={exchange_id} wish={wish}/> }
      </ul>
    }
  </section>
}

view WishRow(exchange_id: Text, wish: Wish) {
  live decision = calls.deciding_on(wish)
  var is_editing = false

  <li>
    <WishText wish={wish.details}/>
    <button class="ghost icon" aria-label="Edit {wish.details.title}" on.click={@is_editing = true}>
      <Icon name={icons.pencil}/>
    </button>
    <button
      class="ghost icon"
      aria-label="Remove {wish.details.title}"
      on.click={await Server.wishes.remove(exchange_id, @decision.seen)}
    >
      <Icon name={icons.trash}/>
    </button>
    if @is_editing {
      <WishEditor exchange_id={exchange_id} wish={wish} on.close={@is_editing = false}/>
    }
  </li>
}

view NewWishForm(exchange_id: Text) {
  var draft = Draft<WishDetails>.blank()

  <form
    class="card"
    edits={edit @draft}
    key={exchange_id}
    on.submit={
      await Server.wishes.add(exchange_id, form)
      form.reset()
    }
  >
    <h2>"Add a wish"</h2>
    <WishFields wish={edit @draft}/>
    <button class="primary">"Add to my list"</button>
  </form>
}

view WishEditor(exchange_id: Text, wish: Wish, on.close) {
  var draft = Draft.of(wish.details)

  <dialog.Dialog aria-label="Edit a wish" on.close={on.close()}>
    <form
      edits={edit @draft}
      key={wish.number}
      on.submit={
        await Server.wishes.update(exchange_id, wish.number, form)
        on.close()
      }
    >
      <h2>"Edit a wish"</h2>
      <WishFields wish={edit @draft}/>
      <footer>
        <button type="button" on.click={on.close()}>"Cancel"</button>
        <button class="primary">"Save"</button>
      </footer>
    </form>
  </dialog.Dialog>
}

view WishFields(edit wish: Draft<WishDetails>) {
  <Field label="What would you like?" value={edit @wish.title} required/>
  <Field label="Size, color or other hints (optional)" value={edit @wish.hint}/>
  <Field label="Link (optional)" inputmode="url" placeholder="https://" value={edit @wish.link}/>
  <label><input type="checkbox" checked={edit @wish.is_favorite}/> "This is a top wish"</label>
}
