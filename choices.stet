// Fits multinomial and nested logit models to choices made from varying menus, and predicts the
// shares of any new menu.

pub module

part menu, model, records, responses, design, fitting, survey_fitting, expansion, estimates
