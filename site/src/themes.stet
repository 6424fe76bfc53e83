// The baker takes all of a cake's words from one theme, which is the player's clue.

pub table Theme | clue: Str {
  bakery        | "At the bakery"
  seaside       | "By the sea"
  orchard       | "Fruit and nuts"
  music         | "Making music"
  garden        | "In the garden"
  animals       | "Wild animals"
  sky           | "Sky and weather"
  kitchen       | "In the kitchen"
  fable         | "Once upon a time"
  wardrobe      | "Things to wear"
}

pub fn Theme.words(self) -> List<Text> { word_list(self).words().list().map(word => Text(word)) }

fn word_list(theme: Theme) -> Str {
  match theme {
    :bakery => """
      bagel batter biscuit bread brioche brownie butter candy caramel cocoa cookie cream crumb crust
      custard dough eclair flour fondant fudge glaze honey icing knead loaf meringue mousse muffin
      nougat oven pastry praline pretzel roll scone slice sponge strudel sugar syrup tart toast
      toffee torte treacle trifle vanilla wafer waffle yeast
      """
    :seaside => """
      anchor beach breeze cliff coast coral cove crab current dolphin dune ferry gull harbor island
      kelp lagoon limpet lobster marina mussel ocean otter oyster paddle pearl pebble pier prawn reef
      ripple sailor salt sand seal seaweed shell shore shrimp spray squid starfish surf tide towel
      trawler urchin water wave whale
      """
    :orchard => """
      acorn almond apple apricot banana berry cashew cherry chestnut citrus coconut currant damson
      date grape guava hazelnut kernel kiwi lemon lime lychee mandarin mango melon olive orange
      papaya peach peanut pear pecan plum prune quince raisin rhubarb sultana walnut
      """
    :music => """
      alto anthem aria ballad banjo bass beat bugle carol cello chime choir chord chorus clarinet
      concert cornet drum duet encore fiddle flute guitar harp lyric melody minor note oboe octave
      opera organ piano pitch rhythm scale singer sonata song soprano string tempo tenor treble
      trumpet tuba tune verse violin waltz
      """
    :garden => """
      aster basil beetle bloom blossom border bulb clover compost crocus dahlia daisy fence fern
      flower gate grass hedge herb hose iris lawn leaf lilac lily mint nettle orchid pansy peony
      petal plant pollen pond poppy rake root rose seed shed shrub snail soil spade sprout stem thorn
      trellis trowel tulip violet
      """
    :animals => """
      antelope badger bear beaver bison camel cheetah cobra cougar coyote crane deer eagle falcon
      ferret gazelle gecko gorilla hare heron hyena jackal koala lemur leopard lion lizard meerkat
      monkey moose ostrich otter panda panther parrot python rabbit raven rhino sloth snake stoat
      tapir tiger toad tortoise walrus weasel wolf zebra
      """
    :sky => """
      aurora breeze cloud comet dawn drizzle dusk eclipse flurry frost galaxy gale gust hail haze
      horizon meteor mist monsoon moon nebula night orbit planet puddle rain rainbow shadow shower
      sleet snow solar star storm sunrise sunset tempest thaw thunder tornado twilight wind winter
      """
    :kitchen => """
      apron basin blender boil bowl carve chop cleaver dish fork freezer fridge funnel grater grill
      kettle knife ladle larder mixer mortar napkin oven pantry peeler pepper pestle plate platter
      recipe roast saucer scales sieve simmer sink skewer skillet spatula spice spoon steam stir
      stove table teapot timer toaster tongs whisk
      """
    :fable => """
      armor beast castle cavern charm cloak cottage crown curse dragon dream dungeon fairy forest
      giant gnome goblin hero jester king knight lantern legend magic maiden mermaid mirror moat ogre
      palace pirate potion prince queen quest riddle scroll slipper spell sword throne tower treasure
      troll unicorn wand wish witch wizard
      """
    :wardrobe => """
      apron beanie belt beret blazer blouse bonnet boots brooch button cape cloak coat
      collar corset dress glove gown helmet hoodie jacket jeans jersey kilt kimono locket mitten
      parka poncho ribbon robe sandal sarong scarf shawl shirt shoes shorts skirt sleeve slipper
      sneaker socks suit sweater tiara trousers tunic vest
      """
  }
}
