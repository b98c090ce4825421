import ../rules/category { Category }
import ../rules/money { dollars }
import ./emblem { EmblemIcon }
import ./slider { Slider }

pub view CategoryRow(category: Category) {
  <div class="category emblem-{category.emblem.name}">
    <div class="heading">
      <EmblemIcon emblem={category.emblem}/>
      <h3>{category.name}</h3>
      <output aria-label="{category.name} amount">{dollars(category.amount())}</output>
    </div>
    <Slider category={category}/>
  </div>
}
