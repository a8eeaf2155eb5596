// Every chair in the workshop, with those that can be assembled first.
import ../../src/chairs { Chair }
import ./chair_forms { NewChairButton }
import ./chair_parts { ChairCard }
import ./layout { Shell }

view ChairsScreen() at "/chairs" in Shell {
  live all = await Server.chairs.list()

  <title>"Chairs"</title>
  <header>
    <hgroup>
      <h1>"Chairs"</h1>
      <p>"A chair can be joined once it has all its pieces, and they're dry or go in green."</p>
    </hgroup>
    <NewChairButton/>
  </header>
  if @all.is_empty() {
    <p class="empty">"No chairs yet. Start one, and claim bundles for it."</p>
  }
  <ChairGroup title="Dry enough to join" group={@all.filter(it => it.status is :ready)}/>
  <ChairGroup title="Still waiting" group={@all.filter(it => it.status is :waiting)}/>
  <ChairGroup title="Finished" group={@all.filter(it => it.status is :joined(_)).reversed()}/>
}

view ChairGroup(title: Str, group: List<Chair>) {
  if not group.is_empty() {
    <section>
      <h2>{title}</h2>
      <ul class="chair-cards">
        for chair in group { <ChairCard chair={chair}/> }
      </ul>
    </section>
  }
}
