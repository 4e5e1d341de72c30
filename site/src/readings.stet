// What the panels show, copied from the world whenever it changes.
import ./rules/almanac { Emergence, Upset }
import ./rules/broods { Cohort }
import ./rules/forest { Season }
import ./rules/outlook { Outlook }
import ./world { World }

pub data Date { year: Int, season: Season }

pub var date: Date? = none
pub var news = ""
pub var cohorts: List<Cohort> = []
pub var almanac: List<Emergence> = []
pub var upsets: List<Upset> = []
pub var outlook = Outlook {}
pub var appetite = 0
pub var is_extinct = false
pub var can_take_back = false

// The seasons go by too fast to read at the highest speed.
pub var is_rushing = false

pub live population = @cohorts.sum(cohort => cohort.size)

pub fn take_from(world: World) {
  forest = world.timeline.forest
  today = Date { year: forest.year, season: forest.season }
  if @date != today { @date = today }
  if @news != world.news { @news = world.news }
  if @cohorts != world.timeline.cohorts { @cohorts = world.timeline.cohorts }
  if @almanac != world.timeline.almanac { @almanac = world.timeline.almanac }
  if @upsets != world.timeline.upsets { @upsets = world.timeline.upsets }
  if @outlook != world.outlook { @outlook = world.outlook }
  @appetite = world.appetite()
  @is_extinct = world.timeline.is_extinct()
  @can_take_back = world.timeline.can_take_back()
  @is_rushing = world.blur > 0.5
}
