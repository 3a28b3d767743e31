// The routes that show the plan. It's for the whole topology, whatever has failed.
import error
import server/http { Request }
import server/verbs { Verbs }
import ./access { Operator }
import ./plan { Plan }
import ./state { database }
import ./topology { Name }
import ./views { Coverage, RouteDetail, RouteTable }

pub fn add_routes(edit router: http.Router<Text>) {
  router.read("GET /coverage", show_coverage)
  router.read("GET /routers/:router/routes", list_routes)
  router.read("GET /routers/:router/routes/:destination", show_route)
}

fn position(plan: Plan, router: Name) -> Size {
  plan.distances.topology.routers.find(router) else fail error.new(404, code: "unknown_router")
}

fn show_coverage(_: Operator, request: Request) -> Coverage {
  database.read(request, state => views.coverage(state.version_in_use, state.plan()))
}

fn list_routes(_: Operator, request: Request, router: Name) -> RouteTable {
  database.read(request, state => {
    plan = state.plan()
    views.route_table(state.version_in_use, plan, position(plan, router))
  })
}

fn show_route(_: Operator, request: Request, router: Name, destination: Name) -> RouteDetail {
  database.read(request, state => {
    plan = state.plan()
    (from, to) = (position(plan, router), position(plan, destination))
    views.route_detail(state.version_in_use, plan, from, to)
      else fail error.new(404, code: "no_route")
  })
}
