// Draws the world, from back to front. Every shape is cut out of a quad by its shader.
import browser
import gpu { Buffer }
import graphics { Frame, RenderPass }
import shading { Camera2d, Quad, black }
import ../world { World }
import ./carriers
import ./chains
import ./cytoplasm
import ./ink { Figure }
import ./markers { Focus }
import ./readers
import ./stations
import ./threads
import ./words

pub fn draw(canvas: HTMLCanvasElement, world: World, focus: Focus, camera: Camera2d) {
  (home, time) = (world.cell, world.time())
  clovers = carriers.clovers(world.swarm)

  // Edges are blurred over one pixel.
  blur = camera.size.y / F32(max(canvas.height, 1))
  Frame.new(canvas).render_to_screen(black, (edit pass) => {
    pass.camera = camera
    pass.fill(pixel => cytoplasm.color_at(pixel.position_2d(), home, time))
    draw_all(edit pass, clovers.filter(clover => clover.forward < 0.5), blur)
    draw_all(edit pass, markers.tethers(world), blur)
    draw_all(edit pass, pearls(world), blur)
    draw_all(edit pass, readers.shells(world.ribosomes), blur)
    draw_all(edit pass, world.tracks.flat_map(track => threads.backbone(track.rope)), blur)
    draw_all(edit pass, world.tracks.flat_map(track => words.tiles(track, world.stock())), blur)
    draw_all(edit pass, stations.wheels(world.swarm.stations, time), blur)
    draw_all(edit pass, clovers.filter(clover => clover.forward >= 0.5), blur)
    draw_all(edit pass, markers.halos(world, focus), blur)
    draw_all(edit pass, markers.guide(world, focus), blur)
  })
}

fn pearls(world: World) -> List<chains.Pearl> {
  growing = world.ribosomes.flat_map(body => body.tail.links.map(link => chains.pearl(link)))
  crumbs = world.crumbs.map(crumb => chains.pearl(crumb.link, scale: crumb.left))
  world.curls.flat_map(chains.curl_pearls) + growing + crumbs
}

fn draw_all<T: Figure + Plain>(edit pass: RenderPass, figures: [T], blur: F32) {
  pass.draw_quads(
    Buffer.of(figures),
    :premultiplied,
    figure => figure.quad(),
    (pixel, figure) => figure.color_at(pixel.position_2d(), blur),
  )
}
