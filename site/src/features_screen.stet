// Where a manager lists what members are asked about.
import ../../src/features
import ./layout { Field, Shell }

view FeaturesScreen() at "/features" in Shell {
  live listed = await Server.features.list()

  <title>"Features"</title>
  <h1>"Features"</h1>
  <ul class="list">
    for feature in @listed { <li class="feature-name">{feature.wording.name}</li> }
  </ul>
  <form
    on.submit={
      _ = await Server.features.add(form)
      form.reset()
    }
  >
    <Field label="Name" name="name" required autocomplete="off"/>
    <Field label="What it covers (optional)" name="description" autocomplete="off"/>
    <button class="primary">"Add feature"</button>
  </form>
}
