import ./baker { Order }
import ./cake_canvas { CakeCanvas }
import ./game { Game }
import ./picture/scene { Scene }

live recipe = baker.bake(Order { tin: :classic, number: 1 })

view Page() {
  <main>
    <h1>"Pour a Word of Glaze"</h1>
    <CakeCanvas shown={Scene { game: Game(@recipe.solution.cake) }} aria-label="The cake"/>
  </main>
}
