// The first screen, which sends each person on to their own work.
import icons
import router
import ../../src/account
import ./layout { Empty, Shell }

view Home() at "/" in Shell {
  live me = await Server.account.me()

  task go_to_work {
    restart on @me

    match @me.role {
      :coordinator => router.replace("/pick")
      :worker => router.replace("/visits")
      :member => if @me.pantry is not none { router.replace("/our-pantry") }
    }
  }

  if @me.role is :member and @me.pantry is none {
    <Empty icon={icons.hourglass} title="Welcome, {@me.name}">
      <p>"Ask the food bank's coordinator to add you to your pantry, or to the warehouse team."</p>
    </Empty>
  }
}
