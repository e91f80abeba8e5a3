import server/scenarios { anonymous, kill, start }
import ./scenes { manager, with_server }

with scenarios

const setup = `{"volume_m3":1000,"stress_line_mg_l":5}`

test "the manager sets up a pen, which survives a crash" {
  with_server(() => {
    mara = manager()
    expect anonymous().put("/pens/north", setup).status() == 401
    expect mara.put("/pens/north", setup).status() == 201

    kill()
    start([])
    expect mara.put("/pens/north", setup).status() == 200
  })
}

test "a setup that's out of range is refused" {
  with_server(() => {
    mara = manager()
    expect mara.put("/pens/North", setup).status() == 404
    expect mara.put("/pens/north", setup.replace("1000", "0")).status() == 400
    expect mara.put("/pens/north", setup.replace("5", "0")).status() == 400
    expect mara.put("/pens/north", `{"volume_m3":1000}`).status() == 400
  })
}
