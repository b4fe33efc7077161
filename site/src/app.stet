import ./tower
import ./views/belfry { Belfry }

view Page() {
  <main class="dark">
    <header><h1>"One Pull per Bell"</h1></header>
    <div class="tower">
      <Belfry/>
      <button
        class="primary"
        on.click={if tower.is_ringing { tower.stop() } else { tower.release() }}
      >
        if tower.is_ringing { "Catch the bells" } else { "Release the bells" }
      </button>
    </div>
  </main>
}
