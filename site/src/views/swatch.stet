import ../rules/flowers { Flower }

// A flower's name, after a drop of its honey.
pub view FlowerName(flower: Flower) {
  live honey = flower.honey

  <span class="flower-name">
    <span
      class="swatch"
      style.background-color="rgb({@honey.red} {@honey.green} {@honey.blue})"
    ></span>
    {flower.title}
  </span>
}
