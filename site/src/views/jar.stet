// One jar: its picture, and what it's made of.
import ../paint/jars { paint_jar }
import ../rules/flowers { Flower }
import ../rules/honey { Jar, count_drops, jar_size }
import ./picture { Picture }
import ./swatch { FlowerName }

pub view JarPicture(jar: Jar, is_sealed: Bool = true, stream: Flower? = none, ...canvas) {
  <Picture
    aria-hidden="true"
    subject={(copy jar, is_sealed, stream)}
    on.paint={paint_jar(value, jar, is_sealed, stream)}
    ...
  />
}

pub view Recipe(jar: Jar) {
  <Cells jar={jar}/>
  <Shares jar={jar}/>
}

// A cell for each drop that the jar can hold.
pub view Cells(jar: Jar) {
  <div class="cells" aria-hidden="true">
    for flower in jar.flowers() {
      honey = flower.honey
      for cell in 0..count_drops(jar.drops, flower) key cell {
        <span style.background-color="rgb({honey.red} {honey.green} {honey.blue})"></span>
      }
    }
    for cell in jar.drops.size..jar_size key cell { <span class="unfilled"></span> }
  </div>
}

// The count for each flower.
pub view Shares(jar: Jar) {
  <ul class="recipe">
    for flower in jar.flowers() {
      <li><FlowerName flower={flower}/>" {count_drops(jar.drops, flower)}"</li>
    }
  </ul>
}
