import /src/costing/costs
import /src/costing/sheets { Job, Machine, Machinist, Operation, Sheet, Shift }
import /src/costing/spans { Span }

fn main() {
  day = Span { start: 0, end: 8 * 3600 }  // Times are Unix seconds.
  report = costs.of_sheet(Sheet {
    machinists: [Machinist { name: "Ana", wage: 36 }],
    machines: [Machine { name: "Mill", rate: 55 }],
    jobs: [Job { name: "Frame", prototype: "Brook 3" }],
    shifts: [Shift { machinist: "Ana", clocked: day, scheduled_end: day.end }],
    operations: [
      Operation {
        job: "Frame",
        machine: "Mill",
        machinist: "Ana",
        span: day,
        attention: :tending(25),
      },
    ],
  })

  Console.print("{report.prototypes[0].cost().total()}")  // 512.00
}
