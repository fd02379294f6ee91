import ./charts/chart { Chart }
import ./charts/picture { Picture }
import ./forms { Form }
import ./ledger { Ledger }

const sample = Ledger {
  topic: :days,
  amounts: [620, 400, 760, 480, 1000, 700],
  smaller: 1,
  larger: 4,
}

view Page() {
  <main class="light columns">
    for form in Form.all {
      <Chart form={form} picture={Picture { ledger: sample, smaller_tag: "40%" }}/>
    }
  </main>
}
