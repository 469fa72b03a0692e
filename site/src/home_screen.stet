// The first screen. For a cook that's her report, so that she hears it with no further step.
import ../../src/report
import ../../src/visiting
import ./hosts_screen { HostList }
import ./layout { Shell }
import ./report_view { ReportView }

view HomeScreen() at "/" in Shell {
  live own_report = await Server.report.mine()
  live hosts = await Server.visiting.hosts()

  if @own_report is some(latest) {
    <ReportView latest={latest}/>
  } else {
    <HostList hosts={@hosts} is_cook={false}/>
  }
}
