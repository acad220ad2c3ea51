// The dye houses, for an admin to add to and rename.
import editing { Draft }
import icons { Icon }
import ../../src/houses { House }

pub view HouseList(all_houses: [House]) {
  <section class="stack">
    <h2>"Dye houses"</h2>
    if all_houses.is_empty() {
      <p class="muted">"Add a dye house here, and then invite the people who work there."</p>
    }
    <ul class="list">
      for house in all_houses { <HouseRow house={house}/> }
    </ul>
    <form
      class="row"
      on.submit={
        _ = await Server.houses.add(form)
        form.reset()
      }
    >
      <div>
        <input name="name" aria-label="New dye house" placeholder="New dye house" required/>
      </div>
      <button>"Add"</button>
    </form>
  </section>
}

view HouseRow(house: House) {
  var is_editing = false

  <li>
    if @is_editing {
      <HouseEditor house={house} on.close={@is_editing = false}/>
    } else {
      <div>{house.name}</div>
      <button
        class="ghost icon small"
        aria-label="Rename {house.name}"
        on.click={@is_editing = true}
      >
        <Icon name={icons.pencil}/>
      </button>
    }
  </li>
}

view HouseEditor(house: House, on.close) {
  var draft = Draft.of(house.name)

  <form
    class="row"
    edits={edit @draft}
    key={house.id}
    on.submit={
      await Server.houses.rename(house.id, form)
      on.close()
    }
  >
    <div><input aria-label="New name" value={edit @draft} required autofocus/></div>
    <button>"Save"</button>
    <button type="button" class="ghost" on.click={on.close()}>"Cancel"</button>
  </form>
}
