import ./easel { Easel }
import ./portrait { Portrait }

view Page() {
  <main><Easel portrait={Portrait {}}/></main>
}
