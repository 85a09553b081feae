// Where a host begins a tale.
import router
import ../../src/tales
import ./layout { Field, Shell }

view NewTale() at "/new" in Shell {
  <title>"Begin a tale"</title>
  <h1>"Begin a tale"</h1>
  <form
    class="card reading-width"
    on.submit={
      _ = await Server.tales.create(form)
      router.push("/")
    }
  >
    <Field label="Title" name="title" required autocomplete="off" autofocus/>
    <footer><button class="primary">"Bury the opening"</button></footer>
  </form>
}
