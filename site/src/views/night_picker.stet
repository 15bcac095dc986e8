import icons { Icon }
import ../rules/demand { Demand }
import ../session

pub view NightPicker() {
  <div class="night-picker">
    <select
      aria-label="Night"
      value={session.scenario.demand}
      on.change={session.choose_night(value)}
    >
      for demand in Demand.all { <option value={demand.name}>{demand.title}</option> }
    </select>
    <button
      class="ghost icon"
      aria-label="Different calls"
      data-tip="The same kind of night, with different calls"
      on.click={session.shuffle_calls()}
    >
      <Icon name={icons.dices}/>
    </button>
  </div>
}
