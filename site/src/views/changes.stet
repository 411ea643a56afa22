// The controls with which she changes a rescue's running order.
import ../rules/problem { Changes, Item, Problem }
import ../rules/timing { written }

pub view ChangeControls(problem: Problem, edit changes: Changes) {
  <div class="changes">
    <fieldset class="songs">
      <legend class="kicker">"Keep the last song, or swap it"</legend>
      <Song
        song={problem.last_song()}
        note="As planned"
        is_chosen={@changes.spare is none}
        on.choose={@changes.spare = none}
      />
      for position, spare in problem.crate key position {
        <Song
          song={spare}
          note="Spare"
          is_chosen={@changes.spare == position}
          on.choose={@changes.spare = position}
        />
      }
    </fieldset>
    <label class="drop">
      <input type="checkbox" checked={edit @changes.drops_trail}/>
      <b>"Drop the trail"</b>
    </label>
  </div>
}

view Song(song: Item, note: Str, is_chosen: Bool, on.choose) {
  <label>
    <input type="radio" name="last-song" checked={is_chosen} on.change={on.choose()}/>
    <span>
      <strong>{written(song.length)}</strong>" "<small>{note}</small>" "<cite>{song.title}</cite>
    </span>
  </label>
}
