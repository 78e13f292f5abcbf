import ./views/masthead { Masthead }
import ./views/port_list { PortList }

view Page() {
  <Masthead/>
  <main class="page-width"><PortList/></main>
}
