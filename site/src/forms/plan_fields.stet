import ../rules/plan { Wait }
import ../rules/terms { Method }

// The methods in `kept` can't be taken off.
pub view PlanFields(
  methods: [Method],
  edit wait: Wait?,
  kept: [Method] = [],
  on.choose: List<Method>,
) {
  <div class="fields">
    <fieldset>
      <legend>"Required inspections"</legend>
      for method in Method.all {
        <label>
          <input
            type="checkbox"
            checked={methods.has(method)}
            disabled={kept.has(method)}
            on.change={on.choose(Method.all.filter(it => if it == method {
              checked
            } else {
              methods.has(it)
            }))}
          />
          {method.label}
        </label>
      }
    </fieldset>
    <label>
      "Wait after welding, in days"
      <input
        aria-label="Wait after welding, in days"
        required
        inputmode="numeric"
        value={edit @wait}
      />
      <small>"From 0 to 7. An earlier acceptance doesn't count."</small>
    </label>
  </div>
}
