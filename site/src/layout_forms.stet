// The coordinator's forms for the layout.
import editing { Draft }
import widgets/dialog { Dialog }
import widgets/toasts
import ../../share/grid { Site }
import ../../share/shown_tank { Tank }
import ../../share/tank_fields { Coordinate }
import ../../src/layout { Placement, Position }
import ./decisions { watcher }
import ./frame { Field, FormButtons }
import ./remove_tanks { RemoveTanks }

// A site that was picked on the map. The count makes a second pick of the same site take
// effect, since its column or row may have been typed over.
pub data Pick { site: Site, count: Int }

pub view AddTankForm(picked: Pick, number: Int, on.close) {
  // allow(unchecked-edit): The number and the site are only suggestions, and replace nothing.
  <form
    on.submit={
      await Server.layout.add(form)
      on.close()
    }
  >
    <h2>"Add a tank"</h2>
    <Field label="Name" name="name" required autocomplete="off" autofocus/>
    <Field label="Number" name="number" type="number" value="{number}" required/>
    <div class="two-fields" key={picked.count}>
      <Field label="Column" name="column" type="number" value="{picked.site.column}" required/>
      <Field label="Row" name="row" type="number" value="{picked.site.row}" required/>
    </div>
    <FormButtons accept="Add tank" on.cancel={on.close()}/>
  </form>
}

pub view EditTankForm(tank: Tank, picked: Pick?, on.close) {
  var draft = Draft.of(Placement { name: tank.name, column: tank.site.column, row: tank.site.row })
  live watch = watcher([tank])

  <form
    edits={edit @draft}
    key={tank.number}
    on.submit={
      await Server.layout.update(tank.number, form)
      on.close()
    }
  >
    <h2>"Tank {tank.number}"</h2>
    <Field label="Name" value={edit @draft.name} required autocomplete="off"/>
    <SiteFields column={edit @draft.column} row={edit @draft.row} picked={picked}/>
    <p class="muted">"To move it, you can also pick a free site on the map."</p>
    <FormButtons accept="Save" on.cancel={on.close()}/>
  </form>
  <div class="row"><RemoveTanks tanks={[tank]} watch={@watch} on.done={on.close()}/></div>
}

pub view BaseForm(base: Site?, picked: Pick?, on.close) {
  var draft = Draft.of(base.map(site => Position { column: site.column, row: site.row }))

  <form
    edits={edit @draft}
    key={1}
    on.submit={
      await Server.layout.set_base(form)
      on.close()
    }
  >
    <h2>"The base"</h2>
    <SiteFields column={edit @draft.column} row={edit @draft.row} picked={picked}/>
    <p class="muted">"You can also pick a free site on the map, or a tank's."</p>
    <FormButtons accept="Save base" on.cancel={on.close()}/>
  </form>
}

// A site can be typed, or picked on the map.
view SiteFields(edit column: Draft<Coordinate>, edit row: Draft<Coordinate>, picked: Pick?) {
  task follow_the_map {
    restart on picked

    site = picked?.site else return
    @column.set(site.column)
    @row.set(site.row)
  }

  <div class="two-fields">
    <Field label="Column" type="number" value={edit @column} required/>
    <Field label="Row" type="number" value={edit @row} required/>
  </div>
}

pub view AddListDialog(on.close) {
  <Dialog aria-label="Paste a list" on.close={on.close()}>
    <form
      on.submit={
        count = await Server.layout.add_list(form)
        toasts.show(
          "Added {count.with_noun("tank", "tanks")}. Report on them under Tanks.",
          kind: :success,
        )
        on.close()
      }
    >
      <h2>"Paste a list"</h2>
      <p class="muted">
        "Copy it from a spreadsheet or a CSV file, with a line of headings and then a line for each tank."
      </p>
      <div>
        <label>
          "Tanks"
          <textarea
            class="tank-list"
            name="list"
            required
            placeholder="number,name,column,row\n101,Puma Azul,0,0\n102,Cóndor Norte,1,0"
          ></textarea>
        </label>
      </div>
      <FormButtons accept="Add tanks" on.cancel={on.close()}/>
    </form>
  </Dialog>
}
