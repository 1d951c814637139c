// The warning that stands above every tab, and is printed, for as long as the plan is unclear.
import ../rules/clashes { clashes_in }
import ../sentences
import ../state/project

pub view ClashList() {
  live warnings =
    clashes_in(project.survey.signage).map(clash => sentences.clash_warning(project.plan, clash))

  if not @warnings.is_empty() {
    <div class="alert warning clashes" role="status">
      <strong>"These could mislead a visitor, even on a trail that arrives."</strong>
      <ul>
        for i, warning in @warnings key i { <li>{warning}</li> }
      </ul>
    </div>
  }
}
