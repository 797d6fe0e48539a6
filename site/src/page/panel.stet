// The controls beside the turntable.
import ../picture { Paper }
import ../rules/paint { Body, Pigment }
import ../setup { Setup, Spout }
import ../viewing { Pace, Viewing }
import ./keys { KeysButton }
import ./motor { Motor }
import ./parts { Choice, Dot, Switch }
import ./taps { Tappable }

pub view Panel(
  edit is_attended: Bool,
  remark: Str,
  edit setup: Setup,
  edit viewing: Viewing,
  on.new_card: Paper,
  on.keep,
  on.album,
  children: view(),
) {
  <aside class="panel">
    <header>
      <h1>"Paint on a Turntable"</h1>
      <KeysButton/>
      <p class="muted">"Press and hold over the card to drip paint."</p>
    </header>
    <section class="attendant">
      <Switch label="Let the attendant paint" is_on={edit @is_attended}/>
      <p id="remark">
        if @is_attended {
          {remark}
        } else if @viewing.pace == :paused {
          "It's paused. Press P, or choose Slow or Full speed, to go on."
        } else {
          "The bottle is yours. Try a few drops near the middle."
        }
      </p>
    </section>
    <Paints setup={edit @setup}/>
    <Motor setup={edit @setup}/>
    <div class="card-buttons">
      for paper in Paper.all {
        <button on.click={on.new_card(paper)}>"New {paper.name} card"</button>
      }
      <button on.click={on.keep()}>"Keep"</button>
      <button on.click={on.album()}>"Album"</button>
    </div>
    <Study viewing={edit @viewing}/>
    children()
  </aside>
}

view Paints(edit setup: Setup) {
  <Tappable>
    <h2>"Paint"</h2>
    <div class="pots" role="group" aria-label="Color">
      for pigment in Pigment.all {
        <button
          class="plain"
          aria-label={pigment.label}
          aria-pressed={pigment == @setup.pigment}
          on.click={@setup.pigment = pigment}
        >
          <Dot pigment={pigment}/>
        </button>
      }
    </div>
    <div class="pair">
      <Choice
        label="Thickness"
        options={Body.all.map(body => (body, Text(body.label)))}
        chosen={@setup.body}
        on.choose={@setup.body = value}
      />
      <Choice
        label="Spout"
        options={Spout.all.map(spout => (spout, Text(spout.label)))}
        chosen={@setup.spout}
        on.choose={@setup.spout = value}
      />
    </div>
  </Tappable>
}

view Study(edit viewing: Viewing) {
  <Tappable>
    <h2>"Study"</h2>
    <div class="pair">
      <Switch label="Steady view" is_on={edit @viewing.is_steady}/>
      <Switch label="Fade dry paint" is_on={edit @viewing.fades_dry}/>
    </div>
    <Choice
      label="Pace"
      options={Pace.all.map(pace => (pace, Text(pace.label)))}
      chosen={@viewing.pace}
      on.choose={@viewing.set_pace(value)}
    />
  </Tappable>
}
